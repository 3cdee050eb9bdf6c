# Made-up captures, with 8% noise. The amplifier speaks NEC, and the TV speaks Sony.
volume up: +8620 -4214 +551 -529 +521 -551 +597 -1771 +584 -535 +563 -540 +531 -525 +534 -598 +589 -587 +587 -1607 +543 -1724 +581 -592 +594 -1578 +569 -1736 +561 -1603 +558 -1579 +599 -1789 +564 -542 +597 -1710 +594 -591 +561 -552 +569 -554 +530 -543 +588 -519 +519 -571 +540 -1699 +557 -546 +605 -1608 +552 -1610 +572 -1630 +547 -1757 +544 -1706 +596 -1582 +521 -38265 +9382 -2292 +536 -93405 +8536 -2235 +519 -99030 +9570 -2414 +581
volume up: +9662 -4153 +541 -602 +585 -552 +600 -1723 +588 -541 +532 -555 +527 -549 +601 -545 +516 -519 +530 -1767 +548 -1633 +524 -603 +553 -1611 +521 -1570 +530 -1738 +529 -1566 +559 -1622 +605 -526 +563 -1764 +552 -604 +558 -537 +552 -519 +553 -537 +595 -590 +560 -518 +538 -1620 +534 -536 +593 -1593 +520 -1806 +566 -1823 +551 -1798 +574 -1769 +582 -1688 +524
volume up: +8584 -4769 +596 -598 +545 -574 +587 -1729 +588 -563 +574 -577 +539 -598 +601 -522 +602 -601 +575 -1567 +596 -1589 +602 -575 +521 -1600 +572 -1709 +582 -1806 +535 -1556 +598 -1558 +594 -1586 +588 -1767 +594 -565 +594 -533 +575 -545 +595 -585 +557 -562 +518 -518 +568 -559 +593 -570 +528 -1653 +584 -1696 +516 -1781 +589 -1578 +564 -1658 +586 -1639 +536 -39915 +9671 -2104 +525 -97858 +9555 -2254 +554
volume up: +9515 -4699 +521 -594 +533 -542 +590 -1669 +587 -530 +594 -531 +529 -559 +546 -564 +596 -579 +516 -1639 +564 -1686 +579 -559 +522 -1621 +591 -1651 +584 -1821 +571 -1738 +570 -1640 +597 -557 +597 -1637 +593 -586 +570 -555 +528 -584 +548 -575 +527 -523 +528 -588 +531 -1799 +549 -567 +547 -1723 +524 -1664 +599 -1603 +574 -1643 +542 -1561 +517 -1812 +590 -41927 +9442 -2413 +529 -97293 +8993 -2277 +599 -99997 +9675 -2112 +574 -98694 +9353 -2292 +590 -92972 +9616 -2216 +569
mute: +9571 -4647 +543 -536 +544 -571 +604 -1798 +551 -551 +588 -541 +552 -516 +532 -564 +577 -570 +548 -1812 +571 -1597 +521 -602 +604 -1804 +569 -1639 +523 -1625 +535 -1806 +595 -1765 +529 -1619 +542 -600 +530 -586 +576 -1703 +601 -539 +562 -529 +524 -518 +544 -526 +521 -604 +541 -1796 +578 -1753 +574 -601 +594 -1749 +565 -1742 +580 -1704 +560 -1596 +591
mute: +8977 -4189 +530 -594 +538 -550 +576 -1788 +545 -550 +553 -518 +594 -517 +601 -529 +529 -591 +589 -1618 +565 -1684 +580
mute: +8547 -4734 +604 -578 +598 -599 +549 -1784 +590 -568 +525 -571 +597 -543 +573 -596 +569 -519 +572 -1624 +592 -1734 +543 -595 +571 -1647 +590 -1796 +595 -1794 +574 -1744 +569 -1697 +604 -1650 +523 -579 +560 -564 +569 -1622 +533 -522 +585 -597 +578 -526 +603 -589 +561 -515 +591 -1723 +571 -1560 +581 -518 +558 -1594 +547 -1795 +582 -1775 +542 -1660 +569
tv power: +2221 -592 +1291 -624 +635 -581 +1237 -628 +620 -594 +1138 -554 +637 -641 +578 -625 +1182 -612 +633 -583 +612 -577 +601 -555 +577 -24149 +2559 -565 +1250 -560 +647 -568 +1122 -572 +642 -616 +1275 -600 +563 -585 +596 -647 +1136 -575 +633 -563 +645 -580 +606 -615 +639 -23303 +2533 -569 +1242 -555 +626 -569 +1144 -555 +583 -584 +1293 -610 +587 -647 +568 -573 +1288 -643 +618 -646 +558 -639 +620 -616 +633
tv power: +2248 -571 +1130 -598 +604 -604 +1174 -623 +632 -625 +1111 -567 +573 -575 +607 -571 +1224 -585 +587 -620 +643 -570 +585 -646 +572 -23108 +2281 -631 +1244 -642 +600 -556 +1163 -621 +590 -565 +1176 -597 +586 -595 +565 -555 +1254 -622 +592 -563 +580 -606 +638 -598 +645 -25108 +2278 -611 +1219 -610 +622 -554 +1188 -629 +565 -556 +1139 -579 +594 -582 +613 -568 +1170 -617 +604 -644 +642 -577 +584 -604 +604 -24463 +2539 -571 +1194 -563 +637 -609 +1294 -566 +620 -609 +1114 -631 +636 -560 +642 -627 +1220 -604 +577 -557 +598 -635 +572 -597 +579
tv power: +2473 -644 +1275 -580 +592 -552 +1206 -634 +633 -559 +1187 -560 +593 -640 +579 -633 +1287 -631 +571 -640 +641 -648 +553 -552 +580 -25071 +2371 -561 +1227 -616 +613 -601 +1209 -618 +558 -594 +1130 -562 +625 -583 +585 -579 +1217 -563 +614 -559 +644 -567 +626 -604 +593 -24217 +2346 -625 +1205 -603 +576 -612 +1137 -598 +615 -604 +1215 -607 +571 -644 +618 -622 +1287 -595 +584 -581 +582 -581 +582 -572 +598
