# Sunday lunch, with a loaf that rises overnight

dinner 13:00
asleep 22:00 to 07:00
out 10:00 to 11:30

recipe Sourdough loaf
  Mix: 15 min, hands, bowl, no wait
  Rise: 10 h, bowl, wait 4 h
  Shape: 10 min, hands, no wait
  Prove: 1 h, wait 15 min
  Bake: 40 min, oven 230, no wait
  Cool: 30 min, wait any

recipe Leek soup
  Chop: 15 min, hands, wait 1 h
  Simmer: 35 min, hob, wait 15 min
