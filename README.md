# camp-sites

Chooses where temporary help desks for public digital services should stand, and for how long, so
that remote villages can reach one.
