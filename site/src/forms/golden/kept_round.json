{"sheet":{"round":{"work":"candle","date":"2027-03-01","rows":[{"tray":{"id":4,"name":"A1","setting":{"date":"2027-02-22","eggs":100,"tare":500,"weight":7500}},"typed":{"texts":[["before","6900"]]},"is_ticked":true,"is_vouched":true},{"tray":{"id":5,"name":"A2","setting":{"date":"2027-02-22","eggs":100,"tare":500,"weight":7500}},"typed":{"texts":[["dead","1o"]]},"is_ticked":true,"is_vouched":false}]}},"has_typed":true,"opening":{"date":"2027-03-01","is_vouched":false}}