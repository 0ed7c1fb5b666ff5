# The scheme of prices.plan, which follows Cautious today and is weighing a small change to it.
capacity 20
shortage limit 10%
in use Cautious
margin 3%

season Monsoon
  inflows 24 31 18 27 35 22 14 29 26 20
  irrigation 2
  need 3
  price 10
  surplus price 4.80

season Autumn
  inflows 9 12 7 10 13 8 5 11 9 8
  irrigation 2
  need 3
  price 10

season Winter
  inflows 3 4 2 3 5 3 1 4 3 2
  irrigation 3
  need 3
  price 10
  surplus price 8.40

season Spring
  inflows 2 4 1 3 5 2 1 3 4 2
  irrigation 5
  need 3
  price 10
  surplus price 8.40

# Each row has the turbine's release in Monsoon, Autumn, Winter and Spring.
table Cautious
  levels 0-9    release  8  3  1  0
  levels 10-20  release 10  6  4  3

table Nudged
  levels 0-9    release  9  3  1  0
  levels 10-20  release 10  6  4  3
