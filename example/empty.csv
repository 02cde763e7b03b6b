pen,time
North,23:32
North,00:07
South,00:00
