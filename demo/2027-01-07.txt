101 (listing of maps): accepted
  earliest closing date: 2027-01-07
  security: 1 counted, 1 needed
    counted: ann

102 (removal of chess): open
  earliest closing date: 2027-01-22
  security: 1 counted, 2 needed
    counted: bob
    awaited: cy (1 of 3 days, counts from 2027-01-22)
    excluded: ann (author)
  licensing: 0 counted, 1 needed
    awaited: cy (1 of 3 days, counts from 2027-01-22)
    excluded: dee (conflict)

103 (listing of torch): objected
  earliest closing date: 2027-01-08
  open objection from dee, dated 2027-01-06
  security: 0 counted, 1 needed
    awaited: ann (1 of 2 days, counts from 2027-01-08)
    awaited: bob (0 of 2 days, counts from 2027-01-11)
    awaited: cy (0 of 2 days, counts from 2027-01-22)
