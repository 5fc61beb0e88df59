{"program":{"target":12.5,"tolerance":0.8,"weigh_every":3,"candling_days":[7,14,25],"transfer_day":25,"hatch_day":28},"incubators":[{"id":1,"name":"Left","humidity":58,"adjusted":{"date":"2027-02-28","from":55}},{"id":2,"name":"Right","humidity":55},{"id":3,"name":"Spare","humidity":55}],"batches":[{"id":4,"label":{"name":"A1","flock":"Pekin","incubator":1},"tray":{"setting":{"date":"2027-02-18","eggs":100,"tare":500,"weight":7500},"checks":[{"date":"2027-02-28","before":7080,"removed":{"infertile":0,"dead":0,"cracked":0},"is_candled":false}]}}],"is_sample":false,"next_id":5}