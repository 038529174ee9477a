With no gap between meetings, the results match:

15m      | 09:00   11:00 ~ 16:00   18:00
room     | [s|r--)-[i-)--~~-[r--)-------
sign     = s=r===--i==---~~-r===--------

With a gap of 15 minutes, the review is late:

15m      | 09:00   11:00 ~ 16:00   18:00
# expected
requests | sr------i-----~~-r-----------
room     | [s|r--)-[i-)--~~-[r--)-------
sign     = s=r===--i==---~~-r===--------
# actual
room     | [s)[r--)[i-)--~~-[r--)-------
#            ^^  ^^
sign     = s=-r===-i==---~~-r===--------
#            ^^  ^^
# room: missing review over [09:30, 10:30)
# room: unexpected review over [09:45, 10:45)
# sign: missing review held over [09:30, 10:30)
# sign: unexpected review held over [09:45, 10:45)

With a gap of 10 minutes, they can't be drawn:

room: can't draw review over [09:40, 10:40): 09:40 falls between the columns at 09:30 and 09:45
room: can't draw review over [09:40, 10:40): 10:40 falls between the columns at 10:30 and 10:45
sign: can't draw review held over [09:40, 10:40): 09:40 falls between the columns at 09:30 and 09:45
sign: can't draw review held over [09:40, 10:40): 10:40 falls between the columns at 10:30 and 10:45

But a ruler can be fitted to them:

5m   | 09:00 09:30         10:40        11:45 ~ 16:15       17:15
room | [s----)-[r----------)---[i-------)-----~~[r----------)----
sign = s=====--r===========----i========------~~r===========-----

