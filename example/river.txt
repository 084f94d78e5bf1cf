start 2024-03-01

gauge     alder to=forks travel=2
gauge     birch to=forks travel=1
junction  forks to=lake  travel=1
reservoir lake  to=mouth travel=2 capacity=500 release=100 stored=450
junction  mouth
