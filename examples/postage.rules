input weight: number
input zone: one of home, world

table postage: single
| zone  | weight  || fee: number |
| home  | (0..2]  || 4.50        |
| home  | (2..30] || 9.00        |
| world | (0..30] || 12.00       |
