# These settings apply to every recipe in this folder, unless it has its own.
tolerance: 5%
tolerance for salt: 25%
tolerance for vanilla extract: 20%
nudge: 12%

cup of flour: 125 g
cup of sugar: 200 g
cup of powdered sugar: 120 g
cup of cocoa: 85 g
cup of butter: 227 g
can be cut: lemon

# The weight and the volume of one, for sizes that whole eggs can't make.
beaten large egg: 50 g, 3 tbsp
