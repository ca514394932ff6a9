series: The Ferry
stop 1.3
stop 2.end

1.1 meet [Mara]: A ferry pilot.
1.1 meet [Aldous]: Once kept the harbor bell.
1.1 [Aldous] is the father of [Mara]
1.1 #drowned dead [Aldous]: Drowned in the flood.
1.2 meet [The Courier]: A masked rider.
1.3 meet [Pip]: A stowaway.
1.3 [The Courier] is the father of [Pip]
2.4 [The Courier] is [Aldous]
2.4 wrong #drowned: He swam for the far bank.
