# There's no desktop to help. Cleo's lid closes for a while, and Ben's laptop leaves for good.
allowance 30GB
internet 10Mbit
wifi 200Mbit

device ada free 60GB hours 15:30-19:00
device ben free 80GB hours 7:00-8:00 16:00-20:30
device cleo free 120GB hours 16:30-22:00

file game-update 45GB for ada ben cleo

close cleo day 1 17:30 until day 1 18:15
close ben day 2 7:45
