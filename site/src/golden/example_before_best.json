{"scenario":{"libraries":[{"id":1,"name":"UI toolkit","size":38,"porting":9.0,"stock":"preinstalled","is_in_runtime":true},{"id":2,"name":"Media codecs","size":24,"porting":5.0,"stock":"fetched","is_in_runtime":true},{"id":3,"name":"PDF renderer","size":12,"porting":4.0,"stock":"fetched","is_in_runtime":false},{"id":4,"name":"TLS","size":5,"porting":3.0,"stock":"preinstalled","is_in_runtime":true},{"id":5,"name":"Image decoder","size":3,"porting":2.0,"stock":"preinstalled","is_in_runtime":true},{"id":6,"name":"Database","size":2,"porting":1.5,"stock":"preinstalled","is_in_runtime":true}],"events":[{"id":1,"day":18,"what":{"fix":4},"is_critical":false},{"id":2,"day":39,"what":"release","is_critical":false},{"id":3,"day":70,"what":{"fix":5},"is_critical":false},{"id":4,"day":111,"what":{"upgrade":{"changed":[1,4],"renews_runtime":false}},"is_critical":false},{"id":5,"day":130,"what":"release","is_critical":false},{"id":6,"day":147,"what":{"fix":2},"is_critical":false},{"id":7,"day":174,"what":{"fix":3},"is_critical":false},{"id":8,"day":206,"what":{"away":14},"is_critical":false},{"id":9,"day":213,"what":{"fix":4},"is_critical":false},{"id":10,"day":235,"what":"release","is_critical":false},{"id":11,"day":256,"what":{"fix":5},"is_critical":false},{"id":12,"day":286,"what":{"upgrade":{"changed":[2],"renews_runtime":true}},"is_critical":false},{"id":13,"day":306,"what":{"fix":6},"is_critical":false},{"id":14,"day":326,"what":"release","is_critical":false},{"id":15,"day":343,"what":{"fix":2},"is_critical":false}],"estimates":{"app_size":18,"runtime_size":420,"response":2,"system_delay":5,"runtime_delay":8,"refreshing":0.5,"patching":1.0,"checking":1.0,"migrating":6.0},"shares_updates":false},"options":[{"letter":"a","name":"System libraries","sources":[[1,"system"],[2,"system"],[3,"system"],[4,"system"],[5,"system"],[6,"system"]],"targets":3,"building":0.5,"publishing":2,"update_share":100,"is_sandboxed":false,"hold":0},{"letter":"b","name":"Bundle everything","sources":[[1,"bundled"],[2,"bundled"],[3,"bundled"],[4,"bundled"],[5,"bundled"],[6,"bundled"]],"targets":1,"building":1.5,"publishing":0,"update_share":100,"is_sandboxed":false,"hold":0},{"letter":"c","name":"Shared runtime","sources":[[1,"runtime"],[2,"runtime"],[3,"bundled"],[4,"runtime"],[5,"runtime"],[6,"runtime"]],"targets":1,"building":1.0,"publishing":1,"update_share":60,"is_sandboxed":true,"hold":0}],"requirements":{"installs_offline":false,"is_sandboxed":false,"wait_days":{"is_on":false,"most":7},"package_megabytes":{"is_on":false,"most":80},"labor_hours":{"is_on":false,"most":30}},"budgets":{"rebuilds":24,"labor":60,"download":1500,"waiting":60},"weights":{"rebuilds":20,"labor":40,"download":25,"waiting":40}}
