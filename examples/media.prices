# Prices and a limit for media.bench. Add them to its end.
price save 2 per 64
price restore 3 per 64
price zero 1 per 256
price trap 400
price fetch 2500
price trap 900 for tile

limit equalizer 500
