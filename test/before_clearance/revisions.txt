{"id":"066481e9bb12705a109db1193626bd32","stage":"field","parcel":"Lot 7","unit":"feet","opened":{"person":"m066481e9bad3f06c4c8c4768e280f9e7","name":"admin","at":"2027-01-07T21:56:35.174Z"},"revision":1}
{"id":"066481e9bb12705a109db1193626bd32","stage":"drafting","parcel":"Lot 7","unit":"feet","opened":{"person":"m066481e9bad3f06c4c8c4768e280f9e7","name":"admin","at":"2027-01-07T21:56:35.174Z"},"revision":2,"fieldwork":{"traverse":{"legs":[{"bearing":"S 84°00'00\" E","distance":200.000},{"bearing":"N 24°00'00\" W","distance":100.000},{"bearing":"S 36°00'00\" W","distance":100.000},{"bearing":"N 24°00'00\" W","distance":100.000},{"bearing":"S 36°00'00\" W","distance":100.000}],"closure":{"perimeter":600.000,"miss":0.0000,"north":0.0000,"east":0.0000,"tolerance":10000,"is_within_tolerance":true},"suspects":[]},"by":{"person":"m066481e9bad3f06c4c8c4768e280f9e7","name":"admin","at":"2027-01-07T21:56:35.174Z"}}}
{"id":"066481e9bb12705a109db1193626bd32","stage":"checking","parcel":"Lot 7","unit":"feet","opened":{"person":"m066481e9bad3f06c4c8c4768e280f9e7","name":"admin","at":"2027-01-07T21:56:35.174Z"},"revision":3,"fieldwork":{"traverse":{"legs":[{"bearing":"S 84°00'00\" E","distance":200.000},{"bearing":"N 24°00'00\" W","distance":100.000},{"bearing":"S 36°00'00\" W","distance":100.000},{"bearing":"N 24°00'00\" W","distance":100.000},{"bearing":"S 36°00'00\" W","distance":100.000}],"closure":{"perimeter":600.000,"miss":0.0000,"north":0.0000,"east":0.0000,"tolerance":10000,"is_within_tolerance":true},"suspects":[]},"by":{"person":"m066481e9bad3f06c4c8c4768e280f9e7","name":"admin","at":"2027-01-07T21:56:35.174Z"}},"description":{"text":"Beginning at an iron pin; thence S 84-00-00 E, 200.0 feet to a stake; thence N 24-00-00 W, 100.0 feet to a stake; thence S 36-00-00 W, 100.0 feet to a stake; thence N 24-00-00 W, 100.0 feet to a stake; thence S 36-00-00 W, 100.0 feet to the point of beginning.","traverse":{"legs":[{"bearing":"S 84°00'00\" E","distance":200.000},{"bearing":"N 24°00'00\" W","distance":100.000},{"bearing":"S 36°00'00\" W","distance":100.000},{"bearing":"N 24°00'00\" W","distance":100.000},{"bearing":"S 36°00'00\" W","distance":100.000}],"closure":{"perimeter":600.000,"miss":0.0000,"north":0.0000,"east":0.0000,"tolerance":10000,"is_within_tolerance":true},"suspects":[]},"differences":[],"by":{"person":"m066481e9bad3f06c4c8c4768e280f9e7","name":"admin","at":"2027-01-07T21:56:35.175Z"}}}
{"id":"066481e9bb12705a109db1193626bd32","stage":"sealing","parcel":"Lot 7","unit":"feet","opened":{"person":"m066481e9bad3f06c4c8c4768e280f9e7","name":"admin","at":"2027-01-07T21:56:35.174Z"},"revision":4,"fieldwork":{"traverse":{"legs":[{"bearing":"S 84°00'00\" E","distance":200.000},{"bearing":"N 24°00'00\" W","distance":100.000},{"bearing":"S 36°00'00\" W","distance":100.000},{"bearing":"N 24°00'00\" W","distance":100.000},{"bearing":"S 36°00'00\" W","distance":100.000}],"closure":{"perimeter":600.000,"miss":0.0000,"north":0.0000,"east":0.0000,"tolerance":10000,"is_within_tolerance":true},"suspects":[]},"by":{"person":"m066481e9bad3f06c4c8c4768e280f9e7","name":"admin","at":"2027-01-07T21:56:35.174Z"}},"description":{"text":"Beginning at an iron pin; thence S 84-00-00 E, 200.0 feet to a stake; thence N 24-00-00 W, 100.0 feet to a stake; thence S 36-00-00 W, 100.0 feet to a stake; thence N 24-00-00 W, 100.0 feet to a stake; thence S 36-00-00 W, 100.0 feet to the point of beginning.","traverse":{"legs":[{"bearing":"S 84°00'00\" E","distance":200.000},{"bearing":"N 24°00'00\" W","distance":100.000},{"bearing":"S 36°00'00\" W","distance":100.000},{"bearing":"N 24°00'00\" W","distance":100.000},{"bearing":"S 36°00'00\" W","distance":100.000}],"closure":{"perimeter":600.000,"miss":0.0000,"north":0.0000,"east":0.0000,"tolerance":10000,"is_within_tolerance":true},"suspects":[]},"differences":[],"by":{"person":"m066481e9bad3f06c4c8c4768e280f9e7","name":"admin","at":"2027-01-07T21:56:35.175Z"}},"check":{"resolutions":[],"by":{"person":"m066481e9bad3f06c4c8c4768e280f9e7","name":"admin","at":"2027-01-07T21:56:35.175Z"}}}
{"id":"066481e9bb12705a109db1193626bd32","stage":"sealed","parcel":"Lot 7","unit":"feet","opened":{"person":"m066481e9bad3f06c4c8c4768e280f9e7","name":"admin","at":"2027-01-07T21:56:35.174Z"},"revision":5,"fieldwork":{"traverse":{"legs":[{"bearing":"S 84°00'00\" E","distance":200.000},{"bearing":"N 24°00'00\" W","distance":100.000},{"bearing":"S 36°00'00\" W","distance":100.000},{"bearing":"N 24°00'00\" W","distance":100.000},{"bearing":"S 36°00'00\" W","distance":100.000}],"closure":{"perimeter":600.000,"miss":0.0000,"north":0.0000,"east":0.0000,"tolerance":10000,"is_within_tolerance":true},"suspects":[]},"by":{"person":"m066481e9bad3f06c4c8c4768e280f9e7","name":"admin","at":"2027-01-07T21:56:35.174Z"}},"description":{"text":"Beginning at an iron pin; thence S 84-00-00 E, 200.0 feet to a stake; thence N 24-00-00 W, 100.0 feet to a stake; thence S 36-00-00 W, 100.0 feet to a stake; thence N 24-00-00 W, 100.0 feet to a stake; thence S 36-00-00 W, 100.0 feet to the point of beginning.","traverse":{"legs":[{"bearing":"S 84°00'00\" E","distance":200.000},{"bearing":"N 24°00'00\" W","distance":100.000},{"bearing":"S 36°00'00\" W","distance":100.000},{"bearing":"N 24°00'00\" W","distance":100.000},{"bearing":"S 36°00'00\" W","distance":100.000}],"closure":{"perimeter":600.000,"miss":0.0000,"north":0.0000,"east":0.0000,"tolerance":10000,"is_within_tolerance":true},"suspects":[]},"differences":[],"by":{"person":"m066481e9bad3f06c4c8c4768e280f9e7","name":"admin","at":"2027-01-07T21:56:35.175Z"}},"check":{"resolutions":[],"by":{"person":"m066481e9bad3f06c4c8c4768e280f9e7","name":"admin","at":"2027-01-07T21:56:35.175Z"}},"seal":{"license":"LS 4711","by":{"person":"m066481e9bad3f06c4c8c4768e280f9e7","name":"admin","at":"2027-01-07T21:56:35.176Z"}}}
{"id":"066481e9bb1a40d1feba7e7e43d0e2d3","stage":"field","parcel":"Lot 8","unit":"feet","opened":{"person":"m066481e9bad3f06c4c8c4768e280f9e7","name":"admin","at":"2027-01-07T21:56:35.176Z"},"revision":1}
{"id":"066481e9bb1a40d1feba7e7e43d0e2d3","stage":"drafting","parcel":"Lot 8","unit":"feet","opened":{"person":"m066481e9bad3f06c4c8c4768e280f9e7","name":"admin","at":"2027-01-07T21:56:35.176Z"},"revision":2,"fieldwork":{"traverse":{"legs":[{"bearing":"S 84°00'00\" E","distance":200.000},{"bearing":"N 24°00'00\" W","distance":100.000},{"bearing":"S 36°00'00\" W","distance":100.000},{"bearing":"N 24°00'00\" W","distance":100.000},{"bearing":"S 36°00'00\" W","distance":100.000}],"closure":{"perimeter":600.000,"miss":0.0000,"north":0.0000,"east":0.0000,"tolerance":10000,"is_within_tolerance":true},"suspects":[]},"by":{"person":"m066481e9bad3f06c4c8c4768e280f9e7","name":"admin","at":"2027-01-07T21:56:35.177Z"}}}
{"id":"066481e9bb1a40d1feba7e7e43d0e2d3","stage":"checking","parcel":"Lot 8","unit":"feet","opened":{"person":"m066481e9bad3f06c4c8c4768e280f9e7","name":"admin","at":"2027-01-07T21:56:35.176Z"},"revision":3,"fieldwork":{"traverse":{"legs":[{"bearing":"S 84°00'00\" E","distance":200.000},{"bearing":"N 24°00'00\" W","distance":100.000},{"bearing":"S 36°00'00\" W","distance":100.000},{"bearing":"N 24°00'00\" W","distance":100.000},{"bearing":"S 36°00'00\" W","distance":100.000}],"closure":{"perimeter":600.000,"miss":0.0000,"north":0.0000,"east":0.0000,"tolerance":10000,"is_within_tolerance":true},"suspects":[]},"by":{"person":"m066481e9bad3f06c4c8c4768e280f9e7","name":"admin","at":"2027-01-07T21:56:35.177Z"}},"description":{"text":"Beginning at an iron pin; thence S 84-00-00 E, 200.0 feet to a stake; thence N 24-00-00 W, 100.0 feet to a stake; thence S 36-00-00 W, 100.0 feet to a stake; thence N 24-00-00 W, 100.0 feet to a stake; thence S 36-00-00 W, 100.0 feet to the point of beginning.","traverse":{"legs":[{"bearing":"S 84°00'00\" E","distance":200.000},{"bearing":"N 24°00'00\" W","distance":100.000},{"bearing":"S 36°00'00\" W","distance":100.000},{"bearing":"N 24°00'00\" W","distance":100.000},{"bearing":"S 36°00'00\" W","distance":100.000}],"closure":{"perimeter":600.000,"miss":0.0000,"north":0.0000,"east":0.0000,"tolerance":10000,"is_within_tolerance":true},"suspects":[]},"differences":[],"by":{"person":"m066481e9bad3f06c4c8c4768e280f9e7","name":"admin","at":"2027-01-07T21:56:35.177Z"}}}
