sofa
  Old module: no route found
  New search: route found
  Carried: on its side and on end

never on end
  Old module: no route found
  New search: no route found

never on its side
  Old module: no route found
  New search: no route found
