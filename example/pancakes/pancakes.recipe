title: Pancakes
serves: 4
sizes: 2 servings, 8 servings
tolerance: 5%
cup of flour: 125 g

ingredients:
2 cups flour
2 eggs
1 1/2 cups milk
butter, for the pan

steps:
Whisk {flour}, {eggs} and {1 cup milk} until smooth.
Stir in {rest of the milk}, and fry in butter for 2 minutes a side.
