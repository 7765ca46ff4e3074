wall hall: 0,0 800,0 800,400 0,400 0,0
table Dice: 350,70 450,70 450,310 350,310 chairs 0 50 0 50
entrance: 150,200
destination Desk: 200,60
destination Stage: 650,200
