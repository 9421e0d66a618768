# A goods declaration and its continuation sheet.
@code reference
@text consignor
@text consignee
@code containers optional
@text remarks optional
@text description
@code tariff
@code origin
@number kg 3
@number eur 2

@first
 GOODS DECLARATION      No. [reference       ]   Page [page] of [pages]
+-----------------------------------+-----------------------------------+
| 1 Consignor                       | 2 Consignee                       |
| [consignor                      ] | [consignee                      ] |
| [                               ] | [                               ] |
| [                               ] | [                               ] |
+--------------+---------+----------+-----------------------------------+
| 3 Containers | 4 Items | 5 Remarks                                    |
| [containers] | [items] | [remarks                                   ] |
| [          ] |         | [                                          ] |
+---+----------+---------+-------+----------+--+-----------+------------+
|No.| Description of goods       |Tariff no.|Or|  Net kg   | Value, EUR |
+---+----------------------------+----------+--+-----------+------------+
@items
|   |[description               ]|[tariff  ]|  |[kg       ]|[eur       ]|
@^^^ item                                    ^^ origin
|   |                            |          |  |           |            |
|   |                            |          |  |           |            |
|   |                            |          |  |           |            |
|   |                            |          |  |           |            |
@end
+---+----------------------------+----------+--+-----------+------------+
|                              Carried forward |[kg.cf    ]|[eur.cf    ]|
|                               Whole shipment |[kg.total ]|[eur.total ]|
+----------------------------------------------+-----------+------------+

@continuation
 CONTINUATION SHEET     No. [reference       ]   Page [page] of [pages]
+----------------------------------------------+-----------+------------+
|                              Brought forward |[kg.bf    ]|[eur.bf    ]|
+---+----------------------------+----------+--+-----------+------------+
|No.| Description of goods       |Tariff no.|Or|  Net kg   | Value, EUR |
+---+----------------------------+----------+--+-----------+------------+
@items
|   |[description               ]|[tariff  ]|  |[kg       ]|[eur       ]|
@^^^ item                                    ^^ origin
|   |                            |          |  |           |            |
|   |                            |          |  |           |            |
|   |                            |          |  |           |            |
|   |                            |          |  |           |            |
|   |                            |          |  |           |            |
|   |                            |          |  |           |            |
|   |                            |          |  |           |            |
|   |                            |          |  |           |            |
|   |                            |          |  |           |            |
|   |                            |          |  |           |            |
|   |                            |          |  |           |            |
|   |                            |          |  |           |            |
|   |                            |          |  |           |            |
@end
+---+----------------------------+----------+--+-----------+------------+
|                              Carried forward |[kg.cf    ]|[eur.cf    ]|
+----------------------------------------------+-----------+------------+
