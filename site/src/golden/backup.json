{"case":{"court":"In the Court of the Civil Judge, Senior Division, Devgaon","case_number":"Regular Civil Suit No. 214 of 1998","proceeding":"suit","register":{"orders":[
{"date":"1998-04-20","act":"filing","note":"","newcomers":[{"number":{"side":"first","serial":1,"branch":[]},"person":{"name":"Savitribai Jadhav","particulars":"w/o Ganpat Jadhav, r/o Devgaon","capacity":"adult"}},{"number":{"side":"first","serial":2,"branch":[]},"person":{"name":"Mahadev Patil","particulars":"s/o Tukaram Patil, r/o Wadgaon","capacity":"adult"}},{"number":{"side":"second","serial":1,"branch":[]},"person":{"name":"Shankar Patil","particulars":"s/o Tukaram Patil, r/o Wadgaon","capacity":"adult"}},{"number":{"side":"second","serial":2,"branch":[]},"person":{"name":"Ramrao Patil","particulars":"s/o Tukaram Patil, r/o Wadgaon","capacity":"adult"}},{"number":{"side":"second","serial":3,"branch":[]},"person":{"name":"Kamala Deshmukh","particulars":"w/o Baburao Deshmukh, r/o Nimbhore","capacity":"adult"}},{"number":{"side":"second","serial":4,"branch":[]},"person":{"name":"The Tahsildar","particulars":"Devgaon taluka","capacity":"adult"}},{"number":{"side":"second","serial":5,"branch":[]},"person":{"name":"Yusuf Shaikh","particulars":"s/o Karim Shaikh, r/o Wadgaon","capacity":"adult"}}],"is_cancelled":false},
{"date":"2001-07-16","act":"addition","note":"Mortgagee of Gat No. 88","newcomers":[{"number":{"side":"second","serial":6,"branch":[]},"person":{"name":"Devgaon Farmers' Co-operative Bank","particulars":"through its manager","capacity":"adult"}}],"is_cancelled":false},
{"date":"2004-06-10","act":{"substitution":[{"side":"second","serial":2,"branch":[]},"2004-03-21"]},"note":"I.A. No. 7","newcomers":[{"number":{"side":"second","serial":2,"branch":[1]},"person":{"name":"Parvati Patil","particulars":"widow, r/o Wadgaon","capacity":"adult"}},{"number":{"side":"second","serial":2,"branch":[2]},"person":{"name":"Vijay Patil","particulars":"son, r/o Wadgaon","capacity":"adult"}},{"number":{"side":"second","serial":2,"branch":[3]},"person":{"name":"Anil Patil","particulars":"son, r/o Wadgaon","capacity":{"minor":""}}}],"is_cancelled":false},
{"date":"2004-08-02","act":{"guardianship":[{"side":"second","serial":2,"branch":[3]},"Parvati Patil"]},"note":"","newcomers":[],"is_cancelled":false},
{"date":"2008-11-19","act":{"striking_out":{"side":"second","serial":4,"branch":[]}},"note":"Not a necessary party","newcomers":[],"is_cancelled":false},
{"date":"2012-02-06","act":{"majority":{"side":"second","serial":2,"branch":[3]}},"note":"","newcomers":[],"is_cancelled":false},
{"date":"2015-09-14","act":{"substitution":[{"side":"first","serial":1,"branch":[]},"2015-07-02"]},"note":"I.A. No. 19","newcomers":[{"number":{"side":"first","serial":1,"branch":[1]},"person":{"name":"Sunanda Kale","particulars":"daughter, r/o Devgaon","capacity":"adult"}},{"number":{"side":"first","serial":1,"branch":[2]},"person":{"name":"Prakash Jadhav","particulars":"son, r/o Devgaon","capacity":"adult"}}],"is_cancelled":false},
{"date":"2021-10-04","act":{"substitution":[{"side":"second","serial":2,"branch":[2]},"2021-05-08"]},"note":"I.A. No. 26","newcomers":[{"number":{"side":"second","serial":2,"branch":[2,1]},"person":{"name":"Rekha Patil","particulars":"widow, r/o Wadgaon","capacity":"adult"}},{"number":{"side":"second","serial":2,"branch":[2,2]},"person":{"name":"Aarav Patil","particulars":"son, r/o Wadgaon","capacity":{"minor":""}}}],"is_cancelled":false},
{"date":"2024-03-11","act":{"death":[{"side":"second","serial":5,"branch":[]},"2024-01-27"]},"note":"On counsel's memo","newcomers":[],"is_cancelled":false}]}},"draft":"Notice to D5."}
