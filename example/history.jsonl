{"date":"2026-02-01","type":"upload","uploader":"ann","pack":"hd-art","name":"title.png","hash":"9f2a"}
{"date":"2026-02-01","type":"upload","uploader":"ann","pack":"hd-art","name":"map.png","hash":"41c7"}
{"date":"2026-02-10","type":"upload","uploader":"bob","pack":"soundtrack","name":"theme.ogg","hash":"d03e"}
{"date":"2026-02-12","type":"upload","uploader":"cat","pack":"fixes","name":"widescreen.ips","hash":"77b0"}
{"date":"2026-02-20","type":"notice","id":"N1","claimant":"Moth Games","files":["9f2a","41c7","77b0"]}
{"date":"2026-02-23","type":"notice","id":"N2","claimant":"Reed Music","files":["d03e"]}
{"date":"2026-02-24","type":"upload","uploader":"bob","pack":"essentials","name":"splash.png","hash":"9f2a"}
{"date":"2026-02-25","type":"withdrawal","notice":"N1","claimant":"Moth Games","files":["77b0"]}
{"date":"2026-02-26","type":"counter_notice","notice":"N2","uploader":"bob","files":["d03e"]}
{"date":"2026-03-02","type":"counter_notice","notice":"N1","uploader":"ann","files":["9f2a","41c7"]}
{"date":"2026-03-05","type":"suit","notice":"N2"}
{"date":"2026-03-06","type":"counter_notice","notice":"N2","uploader":"bob","files":["d03e"]}
