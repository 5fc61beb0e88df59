{"program":{"target":12.5,"tolerance":0.8,"weigh_every":3,"candling_days":[7,14,25],"transfer_day":25,"hatch_day":28},"incubators":[{"id":1,"name":"Left","humidity":58,"adjusted":{"date":"2027-02-11","from":55}}],"batches":[{"id":2,"label":{"name":"A1","flock":"Pekin","incubator":1},"tray":{"setting":{"date":"2027-02-01","eggs":100,"tare":500,"weight":7500},"checks":[{"date":"2027-02-08","removed":{"infertile":6,"dead":0,"cracked":0},"is_candled":false},{"date":"2027-02-11","before":6751,"removed":{"infertile":0,"dead":3,"cracked":1},"after":6470,"is_candled":true}],"transfer":"2027-02-26","hatch":{"date":"2027-03-01","ducklings":80}}}],"is_sample":false,"next_id":3}
