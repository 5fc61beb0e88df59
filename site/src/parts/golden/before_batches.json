{"program":{"target":12.5,"tolerance":0.8,"weigh_every":3,"candling_days":[7,14,25],"transfer_day":25,"hatch_day":28},"incubators":[{"id":1,"name":"Left","humidity":55,"earlier":[]}],"batches":[{"id":2,"label":{"name":"A1","flock":"Pekin","incubator":1},"tray":{"setting":{"date":"2027-02-04","eggs":100,"tare":500,"weight":7500},"checks":[]}},{"id":3,"label":{"name":"A2","flock":"Pekin","incubator":1},"tray":{"setting":{"date":"2027-02-04","eggs":100,"tare":500,"weight":7500},"checks":[]}},{"id":4,"label":{"name":"A3","flock":"Pekin","incubator":1},"tray":{"setting":{"date":"2027-02-04","eggs":100,"tare":500,"weight":7500},"checks":[]}},{"id":5,"label":{"name":"A4","flock":"Pekin","incubator":1},"tray":{"setting":{"date":"2027-02-04","eggs":100,"tare":500,"weight":7500},"checks":[]}},{"id":6,"label":{"name":"A5","flock":"Pekin","incubator":1},"tray":{"setting":{"date":"2027-02-04","eggs":100,"tare":500,"weight":7500},"checks":[]}},{"id":7,"label":{"name":"A6","flock":"Pekin","incubator":1},"tray":{"setting":{"date":"2027-02-04","eggs":100,"tare":500,"weight":7500},"checks":[]}},{"id":8,"label":{"name":"A7","flock":"Pekin","incubator":1},"tray":{"setting":{"date":"2027-02-04","eggs":100,"tare":500,"weight":7500},"checks":[]}},{"id":9,"label":{"name":"A8","flock":"Pekin","incubator":1},"tray":{"setting":{"date":"2027-02-04","eggs":100,"tare":500,"weight":7500},"checks":[]}},{"id":10,"label":{"name":"A9","flock":"Pekin","incubator":1},"tray":{"setting":{"date":"2027-02-04","eggs":100,"tare":500,"weight":7500},"checks":[]}},{"id":11,"label":{"name":"A10","flock":"Pekin","incubator":1},"tray":{"setting":{"date":"2027-02-04","eggs":100,"tare":500,"weight":7500},"checks":[]}},{"id":12,"label":{"name":"A11","flock":"Pekin","incubator":1},"tray":{"setting":{"date":"2027-02-04","eggs":100,"tare":500,"weight":7500},"checks":[]}},{"id":13,"label":{"name":"A12","flock":"Pekin","incubator":1},"tray":{"setting":{"date":"2027-02-04","eggs":100,"tare":500,"weight":7500},"checks":[]}},{"id":14,"label":{"name":"B1","flock":"Pekin","incubator":1},"tray":{"setting":{"date":"2027-02-08","eggs":100,"tare":500,"weight":7500},"checks":[]}},{"id":15,"label":{"name":"B2","flock":"Pekin","incubator":1},"tray":{"setting":{"date":"2027-02-08","eggs":100,"tare":500,"weight":7500},"checks":[]}},{"id":16,"label":{"name":"B3","flock":"Pekin","incubator":1},"tray":{"setting":{"date":"2027-02-08","eggs":100,"tare":500,"weight":7500},"checks":[]}},{"id":17,"label":{"name":"B4","flock":"Pekin","incubator":1},"tray":{"setting":{"date":"2027-02-08","eggs":100,"tare":500,"weight":7500},"checks":[]}},{"id":18,"label":{"name":"B5","flock":"Pekin","incubator":1},"tray":{"setting":{"date":"2027-02-08","eggs":100,"tare":500,"weight":7500},"checks":[]}},{"id":19,"label":{"name":"B6","flock":"Pekin","incubator":1},"tray":{"setting":{"date":"2027-02-08","eggs":100,"tare":500,"weight":7500},"checks":[]}},{"id":20,"label":{"name":"B7","flock":"Pekin","incubator":1},"tray":{"setting":{"date":"2027-02-08","eggs":100,"tare":500,"weight":7500},"checks":[]}},{"id":21,"label":{"name":"B8","flock":"Pekin","incubator":1},"tray":{"setting":{"date":"2027-02-08","eggs":100,"tare":500,"weight":7500},"checks":[]}},{"id":22,"label":{"name":"B9","flock":"Pekin","incubator":1},"tray":{"setting":{"date":"2027-02-08","eggs":100,"tare":500,"weight":7500},"checks":[]}},{"id":23,"label":{"name":"B10","flock":"Pekin","incubator":1},"tray":{"setting":{"date":"2027-02-08","eggs":100,"tare":500,"weight":7500},"checks":[]}},{"id":24,"label":{"name":"B11","flock":"Pekin","incubator":1},"tray":{"setting":{"date":"2027-02-08","eggs":100,"tare":500,"weight":7500},"checks":[]}},{"id":25,"label":{"name":"B12","flock":"Pekin","incubator":1},"tray":{"setting":{"date":"2027-02-08","eggs":100,"tare":500,"weight":7500},"checks":[]}},{"id":26,"label":{"name":"C1","flock":"Pekin","incubator":1},"tray":{"setting":{"date":"2027-02-15","eggs":100,"tare":500,"weight":7500},"checks":[]}},{"id":27,"label":{"name":"C2","flock":"Pekin","incubator":1},"tray":{"setting":{"date":"2027-02-15","eggs":100,"tare":500,"weight":7500},"checks":[]}},{"id":28,"label":{"name":"C3","flock":"Pekin","incubator":1},"tray":{"setting":{"date":"2027-02-15","eggs":100,"tare":500,"weight":7500},"checks":[]}},{"id":29,"label":{"name":"C4","flock":"Pekin","incubator":1},"tray":{"setting":{"date":"2027-02-15","eggs":100,"tare":500,"weight":7500},"checks":[]}},{"id":30,"label":{"name":"C5","flock":"Pekin","incubator":1},"tray":{"setting":{"date":"2027-02-15","eggs":100,"tare":500,"weight":7500},"checks":[]}},{"id":31,"label":{"name":"C6","flock":"Pekin","incubator":1},"tray":{"setting":{"date":"2027-02-15","eggs":100,"tare":500,"weight":7500},"checks":[]}},{"id":32,"label":{"name":"C7","flock":"Pekin","incubator":1},"tray":{"setting":{"date":"2027-02-15","eggs":100,"tare":500,"weight":7500},"checks":[]}},{"id":33,"label":{"name":"C8","flock":"Pekin","incubator":1},"tray":{"setting":{"date":"2027-02-15","eggs":100,"tare":500,"weight":7500},"checks":[]}},{"id":34,"label":{"name":"C9","flock":"Pekin","incubator":1},"tray":{"setting":{"date":"2027-02-15","eggs":100,"tare":500,"weight":7500},"checks":[]}},{"id":35,"label":{"name":"C10","flock":"Pekin","incubator":1},"tray":{"setting":{"date":"2027-02-15","eggs":100,"tare":500,"weight":7500},"checks":[]}},{"id":36,"label":{"name":"C11","flock":"Pekin","incubator":1},"tray":{"setting":{"date":"2027-02-15","eggs":100,"tare":500,"weight":7500},"checks":[]}},{"id":37,"label":{"name":"C12","flock":"Pekin","incubator":1},"tray":{"setting":{"date":"2027-02-15","eggs":100,"tare":500,"weight":7500},"checks":[]}},{"id":38,"label":{"name":"D1","flock":"Pekin","incubator":1},"tray":{"setting":{"date":"2027-02-22","eggs":100,"tare":500,"weight":7500},"checks":[]}},{"id":39,"label":{"name":"D2","flock":"Pekin","incubator":1},"tray":{"setting":{"date":"2027-02-22","eggs":100,"tare":500,"weight":7500},"checks":[]}},{"id":40,"label":{"name":"D3","flock":"Pekin","incubator":1},"tray":{"setting":{"date":"2027-02-22","eggs":100,"tare":500,"weight":7500},"checks":[]}},{"id":41,"label":{"name":"D4","flock":"Pekin","incubator":1},"tray":{"setting":{"date":"2027-02-22","eggs":100,"tare":500,"weight":7500},"checks":[]}},{"id":42,"label":{"name":"D5","flock":"Pekin","incubator":1},"tray":{"setting":{"date":"2027-02-22","eggs":100,"tare":500,"weight":7500},"checks":[]}},{"id":43,"label":{"name":"D6","flock":"Pekin","incubator":1},"tray":{"setting":{"date":"2027-02-22","eggs":100,"tare":500,"weight":7500},"checks":[]}},{"id":44,"label":{"name":"D7","flock":"Pekin","incubator":1},"tray":{"setting":{"date":"2027-02-22","eggs":100,"tare":500,"weight":7500},"checks":[]}},{"id":45,"label":{"name":"D8","flock":"Pekin","incubator":1},"tray":{"setting":{"date":"2027-02-22","eggs":100,"tare":500,"weight":7500},"checks":[]}},{"id":46,"label":{"name":"D9","flock":"Pekin","incubator":1},"tray":{"setting":{"date":"2027-02-22","eggs":100,"tare":500,"weight":7500},"checks":[]}},{"id":47,"label":{"name":"D10","flock":"Pekin","incubator":1},"tray":{"setting":{"date":"2027-02-22","eggs":100,"tare":500,"weight":7500},"checks":[]}},{"id":48,"label":{"name":"D11","flock":"Pekin","incubator":1},"tray":{"setting":{"date":"2027-02-22","eggs":100,"tare":500,"weight":7500},"checks":[]}},{"id":49,"label":{"name":"D12","flock":"Pekin","incubator":1},"tray":{"setting":{"date":"2027-02-22","eggs":100,"tare":500,"weight":7500},"checks":[]}}],"is_sample":false,"next_id":50}