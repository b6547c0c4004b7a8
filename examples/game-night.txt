# Three children want one enormous update, and the line takes ten hours to bring it in.
allowance 30GB
internet 10Mbit
wifi 200Mbit

device ada free 60GB hours 15:30-19:00
device ben free 80GB hours 7:00-8:00 16:00-20:30
device cleo free 120GB hours 16:30-22:00
device desktop free 20GB hours always

file game-update 45GB for ada ben cleo
file film 4GB for ada cleo
