# Pipetting Robot Deck
A TCP server that plays a liquid handling robot with a row of eight tips, so that scripts can be checked without wasting material.
