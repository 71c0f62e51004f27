{"keyframes":[{"icon":{"name":"A","color":{"red":240,"green":106,"blue":42},"outlines":[{"corners":[{"x":300,"y":300,"bend":0,"pins":[]},{"x":400,"y":300,"bend":0,"pins":[]},{"x":400,"y":400,"bend":0,"pins":[]},{"x":300,"y":400,"bend":0,"pins":[]}],"tone":"white"},{"corners":[{"x":200,"y":200,"bend":60,"pins":[]},{"x":600,"y":200,"bend":0,"pins":[1]},{"x":600,"y":600,"bend":0,"pins":[]},{"x":200,"y":600,"bend":0,"pins":[]}],"tone":"solid"},{"corners":[{"x":100,"y":100,"bend":0,"pins":[]},{"x":300,"y":100,"bend":0,"pins":[]},{"x":300,"y":300,"bend":0,"pins":[]},{"x":100,"y":300,"bend":0,"pins":[]}],"tone":"soft"}]},"frame":0,"rest":36,"easing":"smooth"},{"icon":{"name":"B","color":{"red":222,"green":52,"blue":104},"outlines":[{"corners":[{"x":400,"y":200,"bend":0,"pins":[1]},{"x":700,"y":700,"bend":0,"pins":[]},{"x":100,"y":700,"bend":0,"pins":[]}],"tone":"solid"},{"corners":[{"x":350,"y":500,"bend":0,"pins":[]},{"x":450,"y":500,"bend":0,"pins":[]},{"x":450,"y":600,"bend":0,"pins":[]},{"x":350,"y":600,"bend":0,"pins":[]}],"tone":"white"}]},"frame":120,"rest":36,"easing":"smooth"}]}
