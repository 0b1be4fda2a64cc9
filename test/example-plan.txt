OAK-1 (done), 2027-01-06 to 2027-01-07
  2027-01-08  follow-up advice  Dee Walsh, 3 Oak Ave
  2027-01-08  follow-up advice  Jo Park, 5 Oak Ave
ELM-1 (planned), 2027-03-15 to 2027-03-16
  2027-01-29  consent form      Ada Okafor, 12 Elm St
  2027-01-29  consent form      Luis & Marta Reyes, 14 Elm St
  2027-01-29  consent form      Birch Rentals LLC, 900 Market St
  2027-03-01  shutoff notice    Sam Idris, 16 Elm St, Apt 1
  2027-03-01  shutoff notice    Current resident, 16 Elm St, Apt 2
  2027-03-01  shutoff notice    Current resident, 16 Elm St, Apt 10
  2027-03-01  shutoff notice    Luis & Marta Reyes, 14 Elm St
  2027-03-01  shutoff notice    Ada Okafor, 12 Elm St
  2027-03-01  landlord notice   Birch Rentals LLC, 900 Market St
  2027-03-01  neighbor notice   Petra Novak, 11 Elm St
  2027-03-01  neighbor notice   Minh Tran, 18 Elm St
  2027-03-12  door hanger       Sam Idris, 16 Elm St, Apt 1
  2027-03-12  door hanger       Current resident, 16 Elm St, Apt 2
  2027-03-12  door hanger       Current resident, 16 Elm St, Apt 10
  2027-03-12  door hanger       Luis & Marta Reyes, 14 Elm St
  2027-03-12  door hanger       Ada Okafor, 12 Elm St
  2027-03-17  follow-up advice  Sam Idris, 16 Elm St, Apt 1
  2027-03-17  follow-up advice  Current resident, 16 Elm St, Apt 2
  2027-03-17  follow-up advice  Current resident, 16 Elm St, Apt 10
  2027-03-17  follow-up advice  Luis & Marta Reyes, 14 Elm St
  2027-03-17  follow-up advice  Ada Okafor, 12 Elm St
