# What it costs to send a parcel, and who has to sign for it.

input weight: number                  # in kilograms
input zone: one of home, europe, world
input value: number                   # of the contents
input fragile: boolean
input coupon: optional text

table sizing: single
| weight   || size: text |
| (0..2]   || small      |
| (2..10]  || medium     |
| (10..30] || large      |

table postage: first
| coupon   | zone     | size          || fee: number |
| FREESHIP | home     | not large     || 0.00        |
| -        | home     | small         || 4.50        |
| -        | home     | medium, large || 9.00        |
| -        | not home | small         || 12.00       |
| -        | -        | -             || 35.00       |

table extras: all
| fragile | value  || surcharge: sum of number | handling: list of text |
| true    | -      || 2.50                     | padding                |
| -       | >= 500 || 6.00                     | insurance              |

table approval: single
| handling          | zone      || approver: text   |
| not has insurance | -         || nobody           |
| has insurance     | not world || supervisor       |
| has insurance     | world     || "export manager" |

# Past 2 kilograms there's a charge by weight, which counts each half kilogram that's begun.
table weighing: single
| weight || freight: number                             |
| <= 2   || 0.00                                        |
| > 2    || = round(0.35 * ceiling(weight - 2, 0.5), 2) |

table bill: first
|| total: number               |
|| = fee + freight + surcharge |
