// A short series that uses every kind of line. The lines may come in any order.
series: The Salt Crown
book 1: The Drowned Bell
book 2: The Pilot's Father

stop 1.3
stop 1.end
stop 2.4
stop 2.end

// The Venns
1.1 meet [Mara Venn]: A ferry pilot in Saltmarsh.
1.1 meet [Aldous Venn]: Once the keeper of the harbor bell.
1.1 [Aldous Venn] is the father of [Mara Venn]
1.1 #drowned [Aldous Venn]: Drowned in the great flood, twelve years ago.
1.5 meet [Hester Venn]: Keeps bees, and keeps quiet.
1.5 [Hester Venn] is the sister of [Aldous Venn]

// The courier
1.2 meet [The Grey Courier]: A masked rider who only crosses at night.
1.3 [The Grey Courier]: Pays [Mara Venn|Mara] in coins that were minted before the flood.
1.3 meet [Pip]: A stowaway of about nine.
1.8 [The Grey Courier] is the father of [Pip]
2.4 [The Grey Courier] is [Aldous Venn]
2.4 wrong #drowned: He rang the bell, and swam for the far bank.
2.4 now [Aldous Venn]: The father of [Mara Venn|Mara], back from the flood.

// The red herring
1.2 meet [Odo Finch]: A moneylender with a limp.
1.2 #debt [Mara Venn] owes money to [Odo Finch]
1.9 #odo-masked [The Grey Courier] is [Odo Finch]
2.1 wrong #odo-masked: [Odo Finch|Odo] had only borrowed the cloak.
2.3 ended #debt: She pays him in the old coins.
2.6 dead [Odo Finch]: Found under the pier.

// The court
2.2 meet [Queen Isolde]: Rules from a barge, and hasn't touched land since the flood.
2.2 [Queen Isolde] holds the oath of [Aldous Venn]
2.7 rule [C] is sworn to [Q] if [Q] holds the oath of [P] and [P] is a parent of [C]  // the last twist
