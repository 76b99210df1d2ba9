name,place,power,signal,capacity
Panchayat Office,Ambapani,yes,yes,80
High School,Chandpur,yes,yes,100
Health Centre,Dongar,yes,yes,60
Anganwadi,Kusumi,yes,no,40
Primary School,Tikiri,yes,yes,40
