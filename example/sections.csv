section,fed_by,material,owner,land_owner,location
elm-main,source,iron,utility,,the main under Elm St
elm-tap,elm-main,lead,utility,,from the main to the curb at 14 Elm St
elm-shared,elm-tap,lead,okafor; reyes; birch,reyes,the shared pipe under the drive of 14 Elm St
elm-12,elm-shared,lead,okafor,,the branch to 12 Elm St
elm-14,elm-shared,copper,reyes,,the branch to 14 Elm St
elm-16,elm-shared,unknown,birch,,the branch to 16 Elm St
elm-11,elm-main,copper,novak,,from the main to 11 Elm St
elm-18,elm-main,copper,tran,,from the main to 18 Elm St
oak-main,source,iron,utility,,the main under Oak Ave
oak-shared,oak-main,copper,walsh; birch,,the shared pipe between 3 and 5 Oak Ave
oak-3,oak-shared,copper,walsh,,the branch to 3 Oak Ave
oak-5,oak-shared,galvanized,birch,,the branch to 5 Oak Ave
