# Can Tasters Tell

Plans and scores olive oil tastings with exact odds.
