# A block for each item: one on the first page, and three on a continuation sheet.
@code reference
@text consignor
@text consignee
@code containers optional
@text remarks optional
@text description
@code tariff
@code origin
@number kg 3
@number eur 2

@first
 SINGLE DOCUMENT        No. [reference       ]   Page [page] of [pages]
+-----------------------------------+-----------------------------------+
| 1 Consignor                       | 2 Consignee                       |
| [consignor                      ] | [consignee                      ] |
| [                               ] | [                               ] |
| [                               ] | [                               ] |
+--------------+---------+----------+-----------------------------------+
| 3 Containers | 4 Items | 5 Remarks                                    |
| [containers] | [items] | [remarks                                   ] |
| [          ] |         | [                                          ] |
+--------------+---------+----------+-----------+-----------+-----------+
@items
@block
| 31 Description of goods           | 32 Item   | 33 Tariff | 34 Origin |
| [description                    ] |    [item] | [tariff  ]| [origin]  |
| [                               ] |           | [        ]|           |
| [                               ] +-----------+-----------+-----------+
| [                               ] |           | 38 Net kg | 46 EUR    |
| [                               ] |           |[kg       ]|[eur      ]|
+-----------------------------------+-----------+-----------+-----------+
@end
|                               Carried forward |[kg.cf    ]|[eur.cf   ]|
|                                Whole shipment |[kg.total ]|[eur.total]|
+-----------------------------------------------+-----------+-----------+

@continuation
 CONTINUATION SHEET     No. [reference       ]   Page [page] of [pages]
+-----------------------------------------------+-----------+-----------+
|                               Brought forward |[kg.bf    ]|[eur.bf   ]|
+-----------------------------------+-----------+-----------+-----------+
@items
@block
| 31 Description of goods           | 32 Item   | 33 Tariff | 34 Origin |
| [description                    ] |    [item] | [tariff  ]| [origin]  |
| [                               ] |           | [        ]|           |
| [                               ] +-----------+-----------+-----------+
| [                               ] |           | 38 Net kg | 46 EUR    |
| [                               ] |           |[kg       ]|[eur      ]|
+-----------------------------------+-----------+-----------+-----------+
@block
| 31 Description of goods           | 32 Item   | 33 Tariff | 34 Origin |
| [description                    ] |    [item] | [tariff  ]| [origin]  |
| [                               ] |           | [        ]|           |
| [                               ] +-----------+-----------+-----------+
| [                               ] |           | 38 Net kg | 46 EUR    |
| [                               ] |           |[kg       ]|[eur      ]|
+-----------------------------------+-----------+-----------+-----------+
@block
| 31 Description of goods           | 32 Item   | 33 Tariff | 34 Origin |
| [description                    ] |    [item] | [tariff  ]| [origin]  |
| [                               ] |           | [        ]|           |
| [                               ] +-----------+-----------+-----------+
| [                               ] |           | 38 Net kg | 46 EUR    |
| [                               ] |           |[kg       ]|[eur      ]|
+-----------------------------------+-----------+-----------+-----------+
@end
|                               Carried forward |[kg.cf    ]|[eur.cf   ]|
+-----------------------------------------------+-----------+-----------+
