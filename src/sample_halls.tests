// Plans that the tests of several subjects use.

// The stage is behind a gap of 90 cm.
pub const small_hall = """
  wall hall: 0,0 800,0 800,400 0,400 0,0
  table Dice: 350,70 450,70 450,310 350,310 chairs 0 50 0 50
  entrance: 150,200
  destination Desk: 200,60
  destination Stage: 650,200
  """

// Its gaps are whole inches: 75 at the door, and 50 and 25 beside the table.
pub const dice_hall = """
  wall hall: 0,100 0,0 800,0 800,400 0,400 0,290.5
  table Dice: 350,127 450,127 450,336.5 350,336.5
  entrance: -200,195
  destination Desk: 175,200
  destination Stage: 625,200
  """

// Cards is behind a gap of 80 cm, between the screen and the curtain. No row is asked for.
pub const curtained_hall = """
  wall hall: 0,220 0,0 1200,0 1200,600 0,600 0,380
  wall screen: 800,220 800,0
  wall curtain: 800,300 800,600
  table Dice: 200,250 400,250 400,325 200,325 chairs 60 0 60 0
  table Pillar: 560,60 600,60 600,100 560,100
  table Cards: 940,250 1060,250 1060,325 940,325 chairs 60 0 60 0
  table Display: 560,520 680,520 680,600 560,600 chairs 0
  table Minis: 200,525 400,525 400,600 200,600 chairs 60 0 0 0
  entrance: -150,300

  """
