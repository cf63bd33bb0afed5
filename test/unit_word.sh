#!/bin/sh
# A unit may be typed as "Unit 7", so no sentence puts that word straight before one. This lists
# any that does, even one that no scene reads. share/labels.stet has the functions to call instead.
cd "$(dirname "$0")/.." || exit
! grep -n '".*[Uu]nit {' src/*.stet site/src/*.stet
