# leftovers
A Stet package that finds and ranks the recipes that best use up someone's leftovers.
