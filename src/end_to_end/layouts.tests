// The layouts and models that the tests of several subjects use.

pub const lines_layout = """
  record line width=20
    literal 1 L
    text name 2-5
    number r 6-10 implied=5
    number x 11-15 exponent=+n
    number rating 16-18
  """

pub const lines_model = """
  name,r,x,rating
  AB,0.0123456,0.000012345,250
  BC,0.00000002,-1.23456,
  """

pub const lines_warning =
  "warning: model:3: r: 2e-8 is written as 0.00001 (raised so as not to be zero)"

pub const shares_layout = "record gen width=4\nnumber share 1-4\nsum share by=plant total=1"

pub const plant_layout = """
  record gen width=14
    integer bus 1-4
    number p 5-10
    number pmax 11-14
    limits p pmax
  """

pub const load_layout = "record load width=8\ninteger bus 1-4 ids=bus\nnumber p 5-8"

pub const network_layout = """
  record bus width=16
    integer bus 1-4 ids=bus
    text name 5-12 ids=name
    number kv 13-16
  record line width=13
    integer bus 1-4 ids=bus
    integer to 5-9 ids=bus
    number x 10-13
  """

pub const summer_model = """
  record,bus,name,kv,to,x
  bus,104233,SPRINGFIELD WEST,13.84,,
  bus,2,ALDER,13.83,,
  bus,104230,SPRINGFIELD EAST,13.82,,
  line,2,,,-104233,0.5004
  line,104230,,,1,0.5002
  """

pub const winter_model = """
  record,bus,name,kv,to,x
  bus,104233,SPRINGFIELD WEST,13.84,,
  bus,3,SPRINGFI,13.83,,
  bus,100000,ALDER,13.82,,
  """

pub const winter_command = "layout winter --out winter.dat --map ids.csv"

pub const cautious_layout = """
  record gen width=14
    number pmin 1-4 round=up
    number p 5-10
    number pmax 11-14 round=down
    limits pmin p pmax
  """
