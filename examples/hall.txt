# A hall of 16 m by 10 m. Lengths are in centimeters, and y runs down the page.
wall hall: 0,420 0,0 1600,0 1600,1000 0,1000 0,580
wall quiet room: 1200,0 1200,330 1450,330

table Demo 1: 450,130 525,130 525,370 450,370 chairs 0 60 0 60
table Demo 2: 450,505 525,505 525,865 450,865 chairs 0 60 0 60
table Minis: 850,470 1090,470 1090,560 850,560 chairs 60 0 60 0
table Painting: 900,700 980,680 1040,900 960,920 chairs 0 50 0 50
table Raffle: 1300,460 1540,460 1540,535 1300,535 chairs 0 0 60 0
table Auction: 1150,640 1230,640 1230,720 1150,720

entrance: -150,500
destination Registration: 200,250
destination Game library: 850,180
destination Quiet room: 1400,160
destination Stage: 1400,830
