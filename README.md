# sharescan

A storage engine in which many queries share one scan.
