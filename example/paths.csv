from,to,minutes,kind
Ambapani,Chandpur,20,road
Bhalupada,River Ford,30,footpath
River Ford,Ambapani,15,road
Chandpur,Gudari,35,road
Gudari,Dongar,45,footpath
Dongar,Jhirpani,50,footpath
Gudari,Tikiri,70,road
Ambapani,Kusumi,80,footpath
Tikiri,Nuagaon,75,footpath
