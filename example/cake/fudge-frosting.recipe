# With no "serves" or "pan", this has no pages of its own. It's shown in the cake's.
title: Fudge Frosting

ingredients:
1 cup butter, soft
3 cups powdered sugar
1/2 cup cocoa
4 oz dark chocolate, melted
1/4 cup milk
1 tsp vanilla extract

steps:
Beat {butter} with {half of the powdered sugar} until pale, about 3 minutes.
Add {cocoa}, {chocolate}, {milk} and {vanilla extract}.
Beat in another {rest of the powdered sugar}.
