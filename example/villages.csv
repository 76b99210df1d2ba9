name,demand,priority
Ambapani,70,
Bhalupada,35,yes
Chandpur,95,
Dongar,40,
Gudari,60,
Jhirpani,25,yes
Kusumi,45,
Nuagaon,30,
Sana Tapu,15,
Tikiri,50,
