.opener { width: 34rem }
h2, p, pre, ul { margin: 0 }
pre { overflow-x: auto; font-size: .8rem }
ul { font-size: .9rem }
.alert { overflow-wrap: anywhere }
