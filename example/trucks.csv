truck
T01
T02
