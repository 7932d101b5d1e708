king mattress
  Old module: no route found
  New search: route found
  Carried: on its side

table top
  Old module: no route found
  New search: route found
  Carried: on its side

double mattress
  Old module: no route found
  New search: route found
  Carried: on its side

double mattress, never on its side
  Old module: no route found
  New search: route found
  Carried: on end

king mattress, never on its side
  Old module: no route found
  New search: no route found

king mattress, never on end
  Old module: no route found
  New search: route found
  Carried: on its side

king mattress, upright
  Old module: no route found
  New search: no route found

three-seat sofa
  Old module: no route found
  New search: no route found

sideboard
  Old module: no route found
  New search: route found
  Carried: on end

fridge
  Old module: no route found
  New search: route found
  Carried: flat

piano
  Old module: no route found
  New search: no route found
