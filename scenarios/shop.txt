# A shop's product record, with three versions live at once.

version 1
  add title
  add tag
  add stock

version 2
  rename title to name
  add currency default USD

version 3
  wrap tag
  rename tag to tags
  default stock 0

node east v1
node north v2
node west v3

# Each version writes in its own layout. The stock that v1 wrote beats v3's default.
east: set mug title 'Blue mug'
east: set mug tag home
east: set mug stock 12
north: set mug currency EUR
west: append mug tags gift
west: set pen name Pen
settle
show

# The oldest node changes the only tag that it can see, and both sides of a partition set the name.
network loss 30 duplicate 20 delay 30
partition east
east: set mug tag kitchen
east: set mug title 'Navy mug'
west: append mug tags sale
west: set mug name 'Cobalt mug'
settle
north: crash
heal
settle
north: restart
settle
show
east: explain mug

# A deploy goes wrong, and is rolled back.
east: upgrade v3
east: crash
east: restart
east: rollback v1

# An edit that has seen both names settles the conflict.
east: set mug title 'Navy blue mug'
