title: The Chocolate Cake
serves: 12
pan: 2 x 9 in round
sizes: 9 x 13 in, 8 in square, 2 x 6 in round, 2 x 8 in round, 10 in round, 24 servings, 2 servings
tolerance for baking powder: 10%

ingredients:
2 cups flour
2 cups sugar
3/4 cup + 2 tbsp cocoa
1 tbsp baking powder
1 tsp salt
4 large eggs, at room temperature
1 cup buttermilk
3/4 cup butter, melted
2 tsp vanilla extract
1 cup hot coffee
1 batch fudge frosting
butter, for the pan

steps:
Heat the oven to {350°F}. Butter {pan} and dust with {2 tbsp cocoa}.
Whisk together {flour}, {sugar}, {rest of the cocoa}, {baking powder} and {salt}.
Beat in {eggs}, {buttermilk}, {butter} and {vanilla extract} for 2 minutes, then stir in {coffee}.
Bake for 30 to 35 minutes, until a skewer comes out clean. Cool completely.
Spread {1/3 of the frosting} thinly over the cake, and between any layers. Chill for 20 minutes.
Swirl on the remaining {rest of the frosting}, and cut into {servings} slices.
