{"id":"066484838e84c0da1b2d9398f652dfe7","stage":"sealed","parcel":"6\" Main Easement","unit":"feet","opened":{"person":"m066484838e3a881772fcc7d8292bfea0","name":"admin","at":"2027-01-08T01:02:45.880Z"},"revision":5,"fieldwork":{"traverse":{"legs":[{"bearing":"N 00°00'00\" E","distance":300.000},{"bearing":"N 90°00'00\" E","distance":400.000},{"bearing":"S 00°00'00\" E","distance":300.000},{"bearing":"N 90°00'00\" W","distance":400.000}],"closure":{"perimeter":1400.000,"miss":0.0000,"north":0.0000,"east":0.0000,"tolerance":10000,"is_within_tolerance":true},"suspects":[],"area":120000.00},"by":{"person":"m066484838e3a881772fcc7d8292bfea0","name":"admin","at":"2027-01-08T01:02:45.881Z"}},"description":{"text":"Beginning at a pin; thence N 00-00-00 E 300 feet to a stake; thence N 90-00-00 E 400 feet; thence S 00-00-00 E 300 feet; thence N 90-00-00 W 400 feet to the point of beginning.","traverse":{"legs":[{"bearing":"N 00°00'00\" E","distance":300.000},{"bearing":"N 90°00'00\" E","distance":400.000},{"bearing":"S 00°00'00\" E","distance":300.000},{"bearing":"N 90°00'00\" W","distance":400.000}],"closure":{"perimeter":1400.000,"miss":0.0000,"north":0.0000,"east":0.0000,"tolerance":10000,"is_within_tolerance":true},"suspects":[],"area":120000.00},"differences":[],"by":{"person":"m066484838e3a881772fcc7d8292bfea0","name":"admin","at":"2027-01-08T01:02:45.881Z"}},"check":{"resolutions":[],"by":{"person":"m066484838e3a881772fcc7d8292bfea0","name":"admin","at":"2027-01-08T01:02:45.882Z"}},"seal":{"license":"LS 1","by":{"person":"m066484838e3a881772fcc7d8292bfea0","name":"admin","at":"2027-01-08T01:02:45.882Z"}}}
{"id":"066484838e9078830610bc22ddd08ead","stage":"sealed","parcel":"6″ Main Easement","unit":"feet","opened":{"person":"m066484838e3a881772fcc7d8292bfea0","name":"admin","at":"2027-01-08T01:02:45.883Z"},"revision":5,"fieldwork":{"traverse":{"legs":[{"bearing":"N 00°00'00\" E","distance":300.000},{"bearing":"N 90°00'00\" E","distance":400.000},{"bearing":"S 00°00'00\" E","distance":300.000},{"bearing":"N 90°00'00\" W","distance":400.000}],"closure":{"perimeter":1400.000,"miss":0.0000,"north":0.0000,"east":0.0000,"tolerance":10000,"is_within_tolerance":true},"suspects":[],"area":120000.00},"by":{"person":"m066484838e3a881772fcc7d8292bfea0","name":"admin","at":"2027-01-08T01:02:45.883Z"}},"description":{"text":"Beginning at a pin; thence N 00-00-00 E 300 feet to a stake; thence N 90-00-00 E 400 feet; thence S 00-00-00 E 300 feet; thence N 90-00-00 W 400 feet to the point of beginning.","traverse":{"legs":[{"bearing":"N 00°00'00\" E","distance":300.000},{"bearing":"N 90°00'00\" E","distance":400.000},{"bearing":"S 00°00'00\" E","distance":300.000},{"bearing":"N 90°00'00\" W","distance":400.000}],"closure":{"perimeter":1400.000,"miss":0.0000,"north":0.0000,"east":0.0000,"tolerance":10000,"is_within_tolerance":true},"suspects":[],"area":120000.00},"differences":[],"by":{"person":"m066484838e3a881772fcc7d8292bfea0","name":"admin","at":"2027-01-08T01:02:45.883Z"}},"check":{"resolutions":[],"by":{"person":"m066484838e3a881772fcc7d8292bfea0","name":"admin","at":"2027-01-08T01:02:45.884Z"}},"seal":{"license":"LS 1","by":{"person":"m066484838e3a881772fcc7d8292bfea0","name":"admin","at":"2027-01-08T01:02:45.884Z"}}}
{"id":"066484838e9848a21f2357239ff7db83","stage":"sealed","parcel":"6' Drain Easement","unit":"feet","opened":{"person":"m066484838e3a881772fcc7d8292bfea0","name":"admin","at":"2027-01-08T01:02:45.885Z"},"revision":5,"fieldwork":{"traverse":{"legs":[{"bearing":"N 00°00'00\" E","distance":300.000},{"bearing":"N 90°00'00\" E","distance":400.000},{"bearing":"S 00°00'00\" E","distance":300.000},{"bearing":"N 90°00'00\" W","distance":400.000}],"closure":{"perimeter":1400.000,"miss":0.0000,"north":0.0000,"east":0.0000,"tolerance":10000,"is_within_tolerance":true},"suspects":[],"area":120000.00},"by":{"person":"m066484838e3a881772fcc7d8292bfea0","name":"admin","at":"2027-01-08T01:02:45.885Z"}},"description":{"text":"Beginning at a pin; thence N 00-00-00 E 300 feet to a stake; thence N 90-00-00 E 400 feet; thence S 00-00-00 E 300 feet; thence N 90-00-00 W 400 feet to the point of beginning.","traverse":{"legs":[{"bearing":"N 00°00'00\" E","distance":300.000},{"bearing":"N 90°00'00\" E","distance":400.000},{"bearing":"S 00°00'00\" E","distance":300.000},{"bearing":"N 90°00'00\" W","distance":400.000}],"closure":{"perimeter":1400.000,"miss":0.0000,"north":0.0000,"east":0.0000,"tolerance":10000,"is_within_tolerance":true},"suspects":[],"area":120000.00},"differences":[],"by":{"person":"m066484838e3a881772fcc7d8292bfea0","name":"admin","at":"2027-01-08T01:02:45.885Z"}},"check":{"resolutions":[],"by":{"person":"m066484838e3a881772fcc7d8292bfea0","name":"admin","at":"2027-01-08T01:02:45.886Z"}},"seal":{"license":"LS 1","by":{"person":"m066484838e3a881772fcc7d8292bfea0","name":"admin","at":"2027-01-08T01:02:45.886Z"}}}
{"id":"066484838e9c30b6d5ec5f5487b168e3","stage":"sealed","parcel":"8\" Drain Easement","unit":"feet","opened":{"person":"m066484838e3a881772fcc7d8292bfea0","name":"admin","at":"2027-01-08T01:02:45.886Z"},"revision":5,"fieldwork":{"traverse":{"legs":[{"bearing":"N 00°00'00\" E","distance":300.000},{"bearing":"N 90°00'00\" E","distance":400.000},{"bearing":"S 00°00'00\" E","distance":300.000},{"bearing":"N 90°00'00\" W","distance":400.000}],"closure":{"perimeter":1400.000,"miss":0.0000,"north":0.0000,"east":0.0000,"tolerance":10000,"is_within_tolerance":true},"suspects":[],"area":120000.00},"by":{"person":"m066484838e3a881772fcc7d8292bfea0","name":"admin","at":"2027-01-08T01:02:45.887Z"}},"description":{"text":"Beginning at a pin; thence N 00-00-00 E 300 feet to a stake; thence N 90-00-00 E 400 feet; thence S 00-00-00 E 300 feet; thence N 90-00-00 W 400 feet to the point of beginning.","traverse":{"legs":[{"bearing":"N 00°00'00\" E","distance":300.000},{"bearing":"N 90°00'00\" E","distance":400.000},{"bearing":"S 00°00'00\" E","distance":300.000},{"bearing":"N 90°00'00\" W","distance":400.000}],"closure":{"perimeter":1400.000,"miss":0.0000,"north":0.0000,"east":0.0000,"tolerance":10000,"is_within_tolerance":true},"suspects":[],"area":120000.00},"differences":[],"by":{"person":"m066484838e3a881772fcc7d8292bfea0","name":"admin","at":"2027-01-08T01:02:45.887Z"}},"check":{"resolutions":[],"by":{"person":"m066484838e3a881772fcc7d8292bfea0","name":"admin","at":"2027-01-08T01:02:45.887Z"}},"seal":{"license":"LS 1","by":{"person":"m066484838e3a881772fcc7d8292bfea0","name":"admin","at":"2027-01-08T01:02:45.888Z"}}}
{"id":"066484838ea4007f7aa732cdd92827dc","stage":"field","parcel":"Lot 8","unit":"feet","opened":{"person":"m066484838e3a881772fcc7d8292bfea0","name":"admin","at":"2027-01-08T01:02:45.888Z"},"revision":2,"fieldwork":{"traverse":{"legs":[{"bearing":"N 30°00'00\" E","distance":250.050},{"bearing":"S 60°00'00\" E","distance":250.000},{"bearing":"S 30°00'00\" W","distance":249.950},{"bearing":"N 60°00'00\" W","distance":250.000}],"closure":{"perimeter":1000.000,"miss":0.1000,"north":0.0866,"east":0.0500,"precision":9999,"tolerance":10000,"is_within_tolerance":false},"suspects":[{"leg":1,"reading":"distance","best_fit":{"bearing":"N 30°00'00\" E","distance":249.950},"miss":0.0000,"would_close":true},{"leg":3,"reading":"distance","best_fit":{"bearing":"S 30°00'00\" W","distance":250.050},"miss":0.0000,"would_close":true},{"leg":2,"reading":"bearing","best_fit":{"bearing":"S 59°58'37\" E","distance":250.000},"miss":0.0006,"would_close":true},{"leg":4,"reading":"bearing","best_fit":{"bearing":"N 60°01'23\" W","distance":250.000},"miss":0.0006,"would_close":true}]},"by":{"person":"m066484838e3a881772fcc7d8292bfea0","name":"admin","at":"2027-01-08T01:02:45.889Z"}}}
