# Margaret's Sunday dinner

dinner 18:30
start 12:00
bowls 1
washing 5 min
preheating 15 min

recipe Farmhouse bread
  Mix and knead: 15 min, hands, bowl, wait 5 min
  First rise: 1 h 15 min, bowl, wait 20 min
  Knock back and shape: 10 min, hands, no wait
  Second rise: 40 min, wait 10 min
  Bake: 35 min, oven 220, no wait
  Cool on the rack: 30 min, wait 3 h

recipe Leek soup
  Chop the leeks and potatoes: 20 min, hands, wait 1 h
  Soften in butter: 10 min, hands, hob, no wait
  Simmer: 35 min, hob, wait 15 min
  Mash and season: 10 min, hands, hob, wait 10 min

recipe Apple pie
  Rub in the pastry: 15 min, hands, bowl, wait 10 min
  Rest the pastry: 30 min, wait 2 h
  Slice and sugar the apples: 15 min, hands, bowl, wait 15 min
  Roll out and fill: 15 min, hands, wait 15 min
  Bake: 45 min, oven 190, wait 45 min
