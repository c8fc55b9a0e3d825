dinner 18:30

recipe Scones
  Mix: 10 min, hands, bowl, no wait
  Bake: 20 min, oven 220, wait 30 min

recipe Salad
  Toss: 5 min, hands, bowl, wait 10 min
