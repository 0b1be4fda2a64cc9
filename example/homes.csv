number,street,unit,city,fed_by,owner,occupancy,resident
11,Elm St,,"Alder, OH 44001",elm-11,novak,owner,Petra Novak
12,Elm St,,"Alder, OH 44001",elm-12,okafor,owner,Ada Okafor
14,Elm St,,"Alder, OH 44001",elm-14,reyes,owner,Luis & Marta Reyes
16,Elm St,Apt 1,"Alder, OH 44001",elm-16,birch,tenant,Sam Idris
16,Elm St,Apt 10,"Alder, OH 44001",elm-16,birch,vacant,
16,Elm St,Apt 2,"Alder, OH 44001",elm-16,birch,tenant,
18,Elm St,,"Alder, OH 44001",elm-18,tran,owner,Minh Tran
3,Oak Ave,,"Alder, OH 44001",oak-3,walsh,owner,Dee Walsh
5,Oak Ave,,"Alder, OH 44001",oak-5,birch,tenant,Jo Park
