part of circles
