Heat: hot, warm
Car: cup holder, console
