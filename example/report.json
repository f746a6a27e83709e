{"date":"2026-03-10","hidden_files":[{"hash":"9f2a","return_day":"2026-03-18","claims":[{"notice":"N1","claimant":"Moth Games","stage":{"countered":"2026-03-18"}}],"copies":[{"pack":"hd-art","name":"title.png"},{"pack":"essentials","name":"splash.png"}]},{"hash":"41c7","return_day":"2026-03-18","claims":[{"notice":"N1","claimant":"Moth Games","stage":{"countered":"2026-03-18"}}],"copies":[{"pack":"hd-art","name":"map.png"}]},{"hash":"d03e","claims":[{"notice":"N2","claimant":"Reed Music","stage":"in_court"}],"copies":[{"pack":"soundtrack","name":"theme.ogg"}]}],"hidden_packs":[{"pack":"hd-art","return_day":"2026-03-18","hidden_files":["9f2a","41c7"]},{"pack":"soundtrack","hidden_files":["d03e"]},{"pack":"essentials","return_day":"2026-03-18","hidden_files":["9f2a"]}],"shown_packs":["fixes"],"uploaders":[{"uploader":"ann","status":"warned","strikes":["N1"]},{"uploader":"bob","status":"suspended","strikes":["N1","N2"]},{"uploader":"cat","status":"clear","strikes":[]}],"ignored_replies":[{"date":"2026-03-06","reply":"counter_notice","notice":"N2","hash":"d03e","reason":{"wrong_stage":"in_court"}}]}
