{"id":"0664832d84acb8fc7ca6b8914c552255","stage":"field","parcel":"Lot 7","unit":"feet","opened":{"person":"m0664832d831e4806ea57bb98188f230c","name":"admin","at":"2027-01-07T23:27:07.427Z"},"revision":1}
{"id":"0664832d84acb8fc7ca6b8914c552255","stage":"drafting","parcel":"Lot 7","unit":"feet","opened":{"person":"m0664832d831e4806ea57bb98188f230c","name":"admin","at":"2027-01-07T23:27:07.427Z"},"revision":2,"fieldwork":{"traverse":{"legs":[{"bearing":"N 00°00'00\" E","distance":300.000},{"bearing":"N 90°00'00\" E","distance":400.000},{"bearing":"S 00°00'00\" W","distance":300.000},{"bearing":"S 90°00'00\" W","distance":400.000}],"closure":{"perimeter":1400.000,"miss":0.0000,"north":0.0000,"east":0.0000,"tolerance":10000,"is_within_tolerance":true},"suspects":[]},"by":{"person":"m0664832d831e4806ea57bb98188f230c","name":"admin","at":"2027-01-07T23:27:07.431Z"}}}
{"id":"0664832d84acb8fc7ca6b8914c552255","stage":"checking","parcel":"Lot 7","unit":"feet","opened":{"person":"m0664832d831e4806ea57bb98188f230c","name":"admin","at":"2027-01-07T23:27:07.427Z"},"revision":3,"fieldwork":{"traverse":{"legs":[{"bearing":"N 00°00'00\" E","distance":300.000},{"bearing":"N 90°00'00\" E","distance":400.000},{"bearing":"S 00°00'00\" W","distance":300.000},{"bearing":"S 90°00'00\" W","distance":400.000}],"closure":{"perimeter":1400.000,"miss":0.0000,"north":0.0000,"east":0.0000,"tolerance":10000,"is_within_tolerance":true},"suspects":[]},"by":{"person":"m0664832d831e4806ea57bb98188f230c","name":"admin","at":"2027-01-07T23:27:07.431Z"}},"description":{"text":"Beginning at an iron pin; thence N 0-0-0 E, 300 feet; thence N 90-0-0 E, 400 feet; thence S 0-0-0 W, 300 feet; thence S 90-0-0 W, 400 feet to the point of beginning.","traverse":{"legs":[{"bearing":"N 00°00'00\" E","distance":300.000},{"bearing":"N 90°00'00\" E","distance":400.000},{"bearing":"S 00°00'00\" W","distance":300.000},{"bearing":"S 90°00'00\" W","distance":400.000}],"closure":{"perimeter":1400.000,"miss":0.0000,"north":0.0000,"east":0.0000,"tolerance":10000,"is_within_tolerance":true},"suspects":[]},"differences":[],"by":{"person":"m0664832d831e4806ea57bb98188f230c","name":"admin","at":"2027-01-07T23:27:07.433Z"}}}
{"id":"0664832d84acb8fc7ca6b8914c552255","stage":"sealing","parcel":"Lot 7","unit":"feet","opened":{"person":"m0664832d831e4806ea57bb98188f230c","name":"admin","at":"2027-01-07T23:27:07.427Z"},"revision":4,"fieldwork":{"traverse":{"legs":[{"bearing":"N 00°00'00\" E","distance":300.000},{"bearing":"N 90°00'00\" E","distance":400.000},{"bearing":"S 00°00'00\" W","distance":300.000},{"bearing":"S 90°00'00\" W","distance":400.000}],"closure":{"perimeter":1400.000,"miss":0.0000,"north":0.0000,"east":0.0000,"tolerance":10000,"is_within_tolerance":true},"suspects":[]},"by":{"person":"m0664832d831e4806ea57bb98188f230c","name":"admin","at":"2027-01-07T23:27:07.431Z"}},"description":{"text":"Beginning at an iron pin; thence N 0-0-0 E, 300 feet; thence N 90-0-0 E, 400 feet; thence S 0-0-0 W, 300 feet; thence S 90-0-0 W, 400 feet to the point of beginning.","traverse":{"legs":[{"bearing":"N 00°00'00\" E","distance":300.000},{"bearing":"N 90°00'00\" E","distance":400.000},{"bearing":"S 00°00'00\" W","distance":300.000},{"bearing":"S 90°00'00\" W","distance":400.000}],"closure":{"perimeter":1400.000,"miss":0.0000,"north":0.0000,"east":0.0000,"tolerance":10000,"is_within_tolerance":true},"suspects":[]},"differences":[],"by":{"person":"m0664832d831e4806ea57bb98188f230c","name":"admin","at":"2027-01-07T23:27:07.433Z"}},"check":{"resolutions":[],"by":{"person":"m0664832d831e4806ea57bb98188f230c","name":"admin","at":"2027-01-07T23:27:07.435Z"}}}
{"id":"0664832d84acb8fc7ca6b8914c552255","stage":"sealed","parcel":"Lot 7","unit":"feet","opened":{"person":"m0664832d831e4806ea57bb98188f230c","name":"admin","at":"2027-01-07T23:27:07.427Z"},"revision":5,"fieldwork":{"traverse":{"legs":[{"bearing":"N 00°00'00\" E","distance":300.000},{"bearing":"N 90°00'00\" E","distance":400.000},{"bearing":"S 00°00'00\" W","distance":300.000},{"bearing":"S 90°00'00\" W","distance":400.000}],"closure":{"perimeter":1400.000,"miss":0.0000,"north":0.0000,"east":0.0000,"tolerance":10000,"is_within_tolerance":true},"suspects":[]},"by":{"person":"m0664832d831e4806ea57bb98188f230c","name":"admin","at":"2027-01-07T23:27:07.431Z"}},"description":{"text":"Beginning at an iron pin; thence N 0-0-0 E, 300 feet; thence N 90-0-0 E, 400 feet; thence S 0-0-0 W, 300 feet; thence S 90-0-0 W, 400 feet to the point of beginning.","traverse":{"legs":[{"bearing":"N 00°00'00\" E","distance":300.000},{"bearing":"N 90°00'00\" E","distance":400.000},{"bearing":"S 00°00'00\" W","distance":300.000},{"bearing":"S 90°00'00\" W","distance":400.000}],"closure":{"perimeter":1400.000,"miss":0.0000,"north":0.0000,"east":0.0000,"tolerance":10000,"is_within_tolerance":true},"suspects":[]},"differences":[],"by":{"person":"m0664832d831e4806ea57bb98188f230c","name":"admin","at":"2027-01-07T23:27:07.433Z"}},"check":{"resolutions":[],"by":{"person":"m0664832d831e4806ea57bb98188f230c","name":"admin","at":"2027-01-07T23:27:07.435Z"}},"seal":{"license":"LS 4711","by":{"person":"m0664832d831e4806ea57bb98188f230c","name":"admin","at":"2027-01-07T23:27:07.438Z"}}}
{"id":"0664832d84ef20eb5d178d162a5b8554","stage":"field","parcel":"Lot 8","unit":"feet","opened":{"person":"m0664832d831e4806ea57bb98188f230c","name":"admin","at":"2027-01-07T23:27:07.444Z"},"revision":1}
{"id":"0664832d84ef20eb5d178d162a5b8554","stage":"drafting","parcel":"Lot 8","unit":"feet","opened":{"person":"m0664832d831e4806ea57bb98188f230c","name":"admin","at":"2027-01-07T23:27:07.444Z"},"revision":2,"fieldwork":{"traverse":{"legs":[{"bearing":"N 00°00'00\" E","distance":300.000},{"bearing":"N 90°00'00\" E","distance":400.000},{"bearing":"S 00°00'00\" W","distance":300.000},{"bearing":"S 90°00'00\" W","distance":400.000}],"closure":{"perimeter":1400.000,"miss":0.0000,"north":0.0000,"east":0.0000,"tolerance":10000,"is_within_tolerance":true},"suspects":[]},"by":{"person":"m0664832d831e4806ea57bb98188f230c","name":"admin","at":"2027-01-07T23:27:07.445Z"}}}
