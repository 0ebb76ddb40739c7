# Lengths are in metres. x runs right and y runs up, from the ground's bottom left corner.
title Maple Street playground
latitude 51.5
date 2027-06-21
noon 13:00
ground 36x26

building School hall: at 0,0 size 13x6 height 7.5
building Kiosk: at 28,19 size 4.5x3.5 height 3
wall Garden wall: from 19,1 to 35,5 height 2.4 thickness 0.3
wall Climbing wall: from 4,12 to 4,18 height 3 thickness 0.4
tree Old oak: at 19,14 radius 4.5 height 11 trunk 0.8
tree Birch: at 9,21 radius 2.2 height 8
tree Cherry: at 30,10.5 radius 2.6 height 5.5
tree Lilac bush: at 22,23.5 radius 1.2 height 2.4
