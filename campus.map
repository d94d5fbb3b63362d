# A ring main that's fed at both ends, with a spur to the sports ground.
#
#   city -V1- north -V2- east -V3- south -V4- west -V5- city
#                         |
#                         V6- field - pavilion-spur

source city
pipe north east south west field pavilion-spur

valve V1 city north
valve V2 north east
valve V3 east south
valve V4 south west
valve V5 west city
valve V6 east field
joint field pavilion-spur

building library north
building labs east
building pavilion pavilion-spur
building halls west north  # It has two feeds.
protected clinic south
