{"program":{"target":12.5,"tolerance":0.8,"weigh_every":3,"candling_days":[7,14,25],"transfer_day":25,"hatch_day":28},"incubators":[{"id":3,"name":"Right","humidity":55,"adjusted":{"date":"2027-03-02","from":50},"earlier":[],"added_on":"2027-03-01"}],"batches":[{"id":2,"label":{"name":"B1","flock":"Pekin","incubator":3},"tray":{"setting":{"date":"2027-02-22","eggs":100,"tare":500,"weight":7500},"checks":[{"date":"2027-03-02","before":7115,"removed":{"infertile":0,"dead":0,"cracked":0},"is_candled":false}]},"entered_on":"2027-03-01","departures":[{"date":"2027-03-02","from":1}]}],"is_sample":false,"next_id":4,"deleted":[{"id":1,"name":"Left","humidity":60,"earlier":[],"added_on":"2027-03-01"}]}