id,name,country
lax,Los Angeles,US
lpb,La Paz,BO
nyc,New York,US
stl,St. Louis,US
isa,Mt Isa,AU
rio,Rio de Janeiro,BR
nce,Nice,FR
rom,Rome,IT
bom,Mumbai,IN
bom,Bombay,IN
geo,Georgia,GE
us-ga,Georgia,US
gab,Gabon,GA
