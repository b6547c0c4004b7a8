# A download that's begun on a Friday, and runs through the weekend into the school week.
start fri
allowance 20GB
internet 10Mbit
wifi 200Mbit

device ada free 100GB hours 7:00-8:00 mon-thu 16:00-19:00 fri,sat 14:00-0:30 sun always
device ben free 100GB hours mon-fri 17:00-20:00 sat,sun 10:00-21:00
device cleo free 100GB hours sat 9:00-12:00
device desktop free 20GB hours always

file game-update 80GB for ada ben
file film 4GB for cleo
