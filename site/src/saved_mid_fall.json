{"reports":[{"day":1,"lines":[],"dives":0,"brood":{"chicks":[{"name":"ash","is_weak":false,"need":0,"eaten":0},{"name":"birch","is_weak":false,"need":0,"eaten":0},{"name":"cedar","is_weak":false,"need":0,"eaten":0}],"chilled":[],"parents_ate":0}}],"today":{"seed":55,"number":2,"brood":{"chicks":[{"name":"ash","is_weak":false,"need":1000,"eaten":0},{"name":"birch","is_weak":false,"need":1000,"eaten":0},{"name":"cedar","is_weak":false,"need":1000,"eaten":0}],"chilled":[],"parents_ate":0},"earlier":[],"shift":{"hour":"dawn","nest":{"young":3,"patience":60,"waited":4.659999999999945,"chill":0},"lake":{"fish":[{"species":"perch","grams":600,"home":{"x":8,"y":-1.054177968742611},"position":{"x":9.604212665941615,"y":-1.552246968742611},"heading":1,"facing":1,"is_caught":true},{"species":"perch","grams":500,"home":{"x":10.6,"y":-0.9852176546303468},"position":{"x":11.145851084426253,"y":-1.5722933546303473},"heading":1,"facing":1,"fright":{"cause":"splash","from_x":6.631944846799053,"seconds":1.7900000000000014},"is_caught":false}],"splashes":[],"ledger":{"entries":[{"fish":{"id":0,"species":"perch","grams":600},"fate":"dropped"}]}},"bird":{"position":{"x":0.3777124452446282,"y":3.3226774344818084},"velocity":{"x":-5.351074026782353,"y":0.8850123702025413},"motion":"flying","heading":-1,"posture":{"facing":-0.9999997369829485,"pitch":0.07614032339013324,"fold":3.9479543878335186e-8,"feet":0.3894161181179665,"lunge":1.3457833896129637e-10,"effort":0.7557663814256909},"wingbeats":11.741677358516316},"mark":{"x":7.101936665941625,"y":-1.054177968742611},"reached":[0],"dives":[{"launch":{"from":{"x":4.106608449408553,"y":5.1912882291704605},"eye":{"x":3.8087842511137326,"y":5.9901106755304285},"mark":{"x":7.101936665941625,"y":-1.054177968742611},"surface":{"wind":0.15,"seconds":1.2500000000000009},"fish":[{"species":"perch","grams":600,"home":{"x":8,"y":-1.054177968742611},"position":{"x":7.401936665941625,"y":-1.054177968742611},"heading":-1,"facing":-1,"is_caught":false},{"species":"perch","grams":500,"home":{"x":10.6,"y":-0.9852176546303468},"position":{"x":9.280548284426278,"y":-0.9852176546303468},"heading":-1,"facing":-1,"is_caught":false}]},"end":{"x":7.111966053294632,"y":-1.0750899340335094},"quarry":{"id":0,"at_launch":{"species":"perch","grams":600,"home":{"x":8,"y":-1.054177968742611},"position":{"x":7.401936665941625,"y":-1.054177968742611},"heading":-1,"facing":-1,"is_caught":false},"at_end":{"species":"perch","grams":600,"home":{"x":8,"y":-1.054177968742611},"position":{"x":7.116936665941614,"y":-1.054177968742611},"heading":-1,"facing":-1,"fright":{"cause":"shadow","from_x":6.654937912611771,"seconds":0.04},"is_caught":true},"image":{"x":7.3980605402016835,"y":-0.7490465313399709},"crossing":{"x":7.002907254884348,"y":-0.007114204017930581}},"verdict":"caught"}],"grip":{"hold":0.9974799999999998,"seconds":1.5900000000000012},"falling":[{"species":"perch","position":{"x":0.41151463625173446,"y":3.2736154238114046},"velocity":{"x":-4.771856838820508,"y":0.0016792302412300397}}],"is_over":true}},"phase":"fishing"}
