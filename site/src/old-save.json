{"last_face":"queen","progress":{"child":{"seed":20,"labels":["medium","soft","soft","hard","hard","medium","hard","soft","medium","hard","medium","medium","soft","soft"],"crosses":[null,null,null,null,null,null,null,null,null,null,null,null,null,null],"hinted":[4],"checks":2},"queen":{"seed":2,"labels":[null,"hard",null,null,null,null,null,null,null,null,"hard",null,null,"soft",null,"soft","medium","soft",null,"soft",null,null,"hard",null,null,null,"medium"],"crosses":[null,null,null,null,null,null,null,"soft",null,null,null,null,null,null,null,null,null,null,null,null,null,null,null,null,null,null,null],"trial":{"cell":124,"rock":"soft","labels":[null,"hard",null,null,null,null,null,null,null,null,"hard",null,null,"soft",null,"soft","medium",null,null,"soft",null,null,"hard",null,null,null,"medium"],"crosses":[null,null,null,null,null,null,null,"soft",null,null,null,null,null,null,null,null,null,null,null,null,null,null,null,null,null,null,null]},"hinted":[],"checks":0}},"solved":["child"]}
