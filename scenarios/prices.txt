# Dollars become cents, and one colour splits into two.

version 1
  add price default 5.00
  add colour

version 2
  scale price by 100 places 2 to 0
  rename price to cents
  map colour blue to navy blue to cobalt

node old v1
node new v2

old: set mug price 12.5
new: set mug colour cobalt
settle

# Old code saves just what it read. That doesn't turn cobalt into navy.
old: set mug colour blue

# Nor does choosing blue to settle a conflict.
old: set pen colour red
new: set pen colour cobalt
settle
old: set pen colour blue
old: explain pen
