owner,name,address,city,phone
okafor,Ada Okafor,12 Elm St,"Alder, OH 44001",555-0112
reyes,Luis & Marta Reyes,14 Elm St,"Alder, OH 44001",555-0114
birch,Birch Rentals LLC,900 Market St,"Canton, OH 44702",555-0190
novak,Petra Novak,11 Elm St,"Alder, OH 44001",
tran,Minh Tran,18 Elm St,"Alder, OH 44001",555-0118
walsh,Dee Walsh,3 Oak Ave,"Alder, OH 44001",555-0103
