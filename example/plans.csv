pen,plan,buses,target,trip,bays
North,6 buses,6,,20,
North,within 10,,10,20,
South,9 buses,9,,20,
South,a second bay,9,,20,2
South,within 5,,5,20,
