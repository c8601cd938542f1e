// Tells a finger that means to change something from one that only moves the page.
